.details { display: grid; grid-template-columns: minmax(0, 1fr); gap: 8px }

header { display: flex; align-items: center; gap: 10px }
header :global(:is(input, h2)) { flex: 1; min-width: 0; margin: 0; font-size: 18px; font-weight: 700 }
label { padding-block: 4px }
