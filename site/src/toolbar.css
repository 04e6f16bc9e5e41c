.toolbar { display: flex; flex-wrap: wrap; align-items: center }
.segmented { margin-inline-end: auto }
