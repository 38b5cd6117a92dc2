section { outline: none }
ul { display: grid; gap: 8px }
