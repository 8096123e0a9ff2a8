.story { display: grid; grid-template-columns: minmax(0, 1fr) }
.story > header { position: relative; margin: 0 }
.day-links { position: absolute; top: -.3rem; right: 0; display: flex }
.columns { --column-width: 17rem; gap: 2rem; align-items: start; margin-top: 1.5rem }
