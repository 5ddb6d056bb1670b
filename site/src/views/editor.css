.editor { width: min(64rem, 100vw - 1rem); max-width: none; padding: 0; overflow: hidden; background: #1e0f0d }
form { display: flex; flex-direction: column; gap: 0; max-width: none; max-height: 90dvh }
header, footer { margin: 0; padding: 0.9rem 1.1rem }
footer { display: flex; flex-flow: row wrap; align-items: center; gap: 0.5rem; border-top: 1px solid #45231d }

.fields { padding: 0 1.1rem 1.1rem; overflow-y: auto }
.names { display: grid; grid-template-columns: repeat(auto-fit, minmax(9rem, 1fr)); gap: 0.75rem; margin-bottom: 1rem }
.districts { display: grid; grid-template-columns: repeat(auto-fill, minmax(min(17rem, 100%), 1fr)); gap: 0.75rem; outline: none }

.district { display: flex; flex-direction: column; gap: 0.35rem; padding: 0.6rem; border: 1px solid #45231d; border-radius: var(--radius) }
.district-name { display: flex; gap: 0.35rem }
.district-name input { flex: 1; font-weight: 700 }
.batch { display: grid; grid-template-columns: 3.8rem 1fr 1fr auto; align-items: center; gap: 0.35rem }
.seat-count { display: grid; grid-template-columns: 3.8rem 4rem; align-items: center; gap: 0.35rem; font: inherit }
.seat-count input { grid-column: 2 }
.batch input, .seat-count input { font-family: var(--typed); text-align: right }
.add-batch { display: flex }
.add-district { height: auto; min-height: 4rem; border: 1px dashed #7a4a3f; background: none }

input, select { width: 100%; min-width: 0 }
input:invalid, input[aria-invalid="true"] { outline: 2px solid var(--destructive) }
.amber, .cyan { color: var(--tone) }
.summary { flex: 1 1 16rem }
