.room { container: room / inline-size }
.fitted { display: none }
.fitted > * { grid-area: 1 / 1 }
.fitted[data-room="60"] { display: grid }

@container room (width < 60rem) { .fitted[data-room="60"] { display: none } }
@container room (46rem <= width < 60rem) { .fitted[data-room="46"] { display: grid } }
@container room (35rem <= width < 46rem) { .fitted[data-room="35"] { display: grid } }
@container room (26rem <= width < 35rem) { .fitted[data-room="26"] { display: grid } }
@container room (19rem <= width < 26rem) { .fitted[data-room="19"] { display: grid } }
@container room (14rem <= width < 19rem) { .fitted[data-room="14"] { display: grid } }
@container room (width < 14rem) { .fitted[data-room="9"] { display: grid } }
