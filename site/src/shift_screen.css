.story { display: grid; grid-template-columns: minmax(0, 1fr); gap: 1rem }
.story > header { display: flex; align-items: start; justify-content: space-between; gap: .5rem }
.day-links { display: flex }
.columns { --column-width: 17rem; align-items: start; overflow-wrap: anywhere }
