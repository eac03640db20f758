.player { display: flex; flex-wrap: wrap; align-items: center; gap: 0.4rem 1.5rem; padding-block: 0.45rem; }
.controls { display: flex; flex-wrap: wrap; align-items: center; gap: 0.15rem; }
.play { min-width: 6.2rem; margin-right: 0.3rem; }
select { width: auto; min-width: 0; margin-left: 0.2rem; }

@media (min-height: 40rem) {
  .player { position: sticky; top: 0; z-index: 5; }
}

@media (max-width: 26rem) {
  .controls { gap: 0; }
  .play { min-width: 5.4rem; margin: 0; padding-inline: 0.4rem; }
}
