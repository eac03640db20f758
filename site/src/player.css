.player { display: flex; flex-wrap: wrap; align-items: center; gap: 0.4rem 1.5rem; padding-block: 0.45rem; }
.controls { display: flex; align-items: center; gap: 0.15rem; }
.play { min-width: 6.2rem; margin-right: 0.3rem; }
select { width: auto; min-width: 0; }
