nav { display: flex; align-items: center; gap: 0.15rem; }

.current {
  font: 600 1.05rem var(--font-heading);
  font-variant-numeric: lining-nums;
  white-space: nowrap;
}

.chooser { width: min(56rem, 94vw); max-width: none; background: var(--paper); }
.chooser h2 { margin-bottom: 1rem; font-size: 1.6rem; }

.packets {
  display: grid;
  grid-template-columns: repeat(auto-fit, minmax(8.5rem, 1fr));
  gap: 0.75rem;
}

.packet {
  display: grid;
  grid-template-rows: auto auto 1fr auto;
  gap: 0.35rem;
  padding: 0.6rem;
  border: 1px solid var(--tag-edge);
  border-top: 0.7rem solid var(--flap);
  border-radius: 4px;
  background: var(--tag);
  color: #33261a;
  text-align: center;
  text-decoration: none;
  transition: translate 0.15s, box-shadow 0.15s;
}

.packet:hover { translate: 0 -4px; box-shadow: 0 6px 14px #0003; }
.packet[data-level="window"] { --flap: #8fc460; }
.packet[data-level="cottage"] { --flap: #e2b23c; }
.packet[data-level="kitchen"] { --flap: #c47c55; }
.packet[data-level="cloister"] { --flap: #a672d8; }
.packet[data-level="abbey"] { --flap: #5b2590; }

.packet svg { width: 100%; max-height: 9rem; border-radius: 3px; background: #503827; }
.packet circle { fill: #c08aec; }
.packet circle.white { fill: #fffdf6; }
.packet h3 { font-size: 1.1rem; }
.packet p { margin: 0; font-size: 0.85rem; }
.packet small { color: #66502e; }

@media (max-width: 36rem) {
  nav > :not(.current) { display: none; }
  .packets { grid-template-columns: 1fr; gap: 0.5rem; }

  .packet {
    grid-template: auto auto auto / 4.5rem 1fr;
    gap: 0 0.75rem;
    border-top-width: 0.35rem;
    text-align: start;
  }

  .packet svg { grid-row: span 3; }
}
