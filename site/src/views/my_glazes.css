.my-glazes { display: grid; grid-template-columns: minmax(0, 1fr); gap: 0.5rem; outline: 0 }
header { display: flex; align-items: center; justify-content: space-between; gap: 0.5rem }
p { margin: 0 }

.name { display: flex; align-items: center; gap: 0.5rem; white-space: normal; overflow-wrap: anywhere }
.name svg { flex: none; height: 2.1rem; border-radius: 0.3rem; background: #463b34 }
.buttons { display: flex; gap: 0.25rem }

.pair { display: grid; grid-template-columns: 1fr 1fr; align-items: start; gap: 0.75rem }
input[type="color"] { width: 100% }
