section { display: grid; gap: 0.25rem; }
h3, .parties li { display: flex; justify-content: space-between; gap: 0.5rem; }
h3 { font-size: 1.05rem; }
ul { margin: 0; padding: 0; list-style: none; font-size: 0.82rem; }
li { margin: 0; }
q { font-style: italic; }
.households { display: flex; flex-wrap: wrap; gap: 3px; }
.households li { display: grid; width: 24px; font-size: 0.72rem; text-align: center; }
