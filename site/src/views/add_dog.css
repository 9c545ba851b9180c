form { gap: 12px }
header { --portrait-size: 104px; display: grid; justify-items: center; gap: 6px }
h2 { margin: 0; font-size: 20px }
