.details { display: grid; gap: 0.35rem }
label { display: grid; grid-template-columns: 1fr 9.5rem; align-items: center; font-weight: 400 }
p { margin: 0; font-size: 0.8rem }
