.lots { display: grid; grid-template-columns: minmax(0, 1fr) 4.5rem auto; gap: 6px 10px }
.lot { display: grid; grid-column: 1 / -1; grid-template-columns: subgrid; align-items: center }
label { overflow-wrap: anywhere }
input { text-align: end }
.lot .danger { grid-column: 1 / -1; text-align: end }
