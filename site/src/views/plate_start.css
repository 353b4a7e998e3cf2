/* The row is as tall as the field, so that nothing moves when that appears. */
.plate-start { display: flex; align-items: center; justify-content: space-between; min-height: 2rem }
.number { display: flex; align-items: center; gap: 0.5rem; white-space: nowrap }
.number input { max-width: 4.6rem }
