.count b { font-size: 1.15rem; }
.tools { display: flex; flex-wrap: wrap; align-items: center; justify-content: space-between; gap: 0.5rem; }
.helper { display: flex; align-items: center; gap: 0.4rem; font-size: 0.85rem; }

.call {
  min-height: 2.9rem;
  border: 0;
  background: #21734a;
  box-shadow: 0 3px 0 #12472c;
  color: #fff;
  font-size: 1.05rem;
  font-weight: 700;

  &:disabled { background: #e6dbbb; box-shadow: none; color: #7b6f55; opacity: 1; }
}

.advice {
  display: grid;
  align-content: center;
  min-height: 3.3rem;
  padding: 0.3rem 0.7rem;
  border-radius: 10px;
  background: #f5ebcd;
  font-size: 0.86rem;
  line-height: 1.35;

  &.urgent { background: #ffe48a; font-weight: 700; }
}
