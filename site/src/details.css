.details { display: grid; gap: 0.35rem }
label { display: flex; flex-flow: row nowrap; align-items: center; justify-content: space-between }
select, input { flex: none; width: 9.5rem }
p { margin: 0; font-size: 0.8rem }
