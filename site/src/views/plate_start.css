/* The row is as tall as the field, so that nothing moves when that appears. */
.plate-start { display: flex; align-items: center; justify-content: space-between; gap: 0.5rem; min-height: 2rem }
.number { display: grid; grid-template-columns: auto 4.6rem; align-items: center; gap: 0.5rem }
