button, select { min-height: 44px; }
select { width: 100%; min-width: 0; }
.lump { display: grid; grid-template-columns: 3.4em 1fr 1fr 44px; align-items: center; gap: 8px; }
.floor { display: grid; grid-template-columns: repeat(3, minmax(0, 1fr)); gap: 8px; }
