.stretch { display: grid; gap: .25rem }
.outlook { display: block; max-width: none }
