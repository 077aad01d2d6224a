h2 { font-size: 1.05rem }
li { flex-wrap: wrap; gap: .5rem 1rem }
li:last-child { padding-block-end: 0 }
.which { flex: 1 1 12rem; min-width: 0 }
.which a { font-weight: 600 }
.alert { flex-basis: 100% }
