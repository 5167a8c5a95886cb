.count b { font-size: 1.15rem; }
.tools { display: flex; flex-wrap: wrap; align-items: center; justify-content: space-between; gap: 0.5rem; }
.helper { display: flex; align-items: center; gap: 0.4rem; font-size: 0.85rem; }
