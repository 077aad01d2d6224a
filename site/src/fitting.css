.fitted { display: none }

@media (width < 20rem) { .fitted[data-room="9"] { display: grid } }
@media (20rem <= width < 24rem) { .fitted[data-room="14"] { display: grid } }
@media (24rem <= width < 32rem) { .fitted[data-room="18"] { display: grid } }
@media (32rem <= width < 44rem) { .fitted[data-room="26"] { display: grid } }
@media (44rem <= width < 56rem) { .fitted[data-room="32"] { display: grid } }
@media (56rem <= width < 65rem) { .fitted[data-room="41"] { display: grid } }
@media (65rem <= width < 75rem) { .fitted[data-room="50"] { display: grid } }
@media (75rem <= width) { .fitted[data-room="60"] { display: grid } }
