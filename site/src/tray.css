.tray {
  position: fixed;
  inset: auto 0 0.75rem;
  width: fit-content;
  margin: 0 auto;
  padding: 0.5rem 0.75rem 0.35rem;
  display: grid;
  grid-template-columns: auto auto;
  gap: 0.2rem 1rem;
  align-items: center;
  font-size: 0.8rem;
  border-radius: 1rem;
  background: #fffdf8ee;
  box-shadow: 0 0 0 1px #3a2c1814, 0 4px 18px #3a2c1824;
  user-select: none;
}

.jars { display: flex; gap: 0.2rem; }

.jar-place { width: 3.9rem; }

.jar {
  display: flex;
  flex-direction: column;
  align-items: center;
  gap: 0;
  width: 100%;
  padding: 0.4rem 0 0.25rem;
  border-radius: 0.6rem;
  font-size: 0.72rem;
  line-height: 1.25;
}
.jar:hover { background: #3a2c180d; }
.jar[aria-pressed="true"] {
  background: color-mix(in srgb, var(--pigment) 11%, transparent);
  box-shadow: inset 0 0 0 1.5px var(--pigment);
}
.jar small { font-size: 0.65rem; color: var(--muted-foreground); }

.jar-azure { --pigment: #2b8fd6; --grain: 2px; }
.jar-rose { --pigment: #e43f8c; --grain: 2.5px; }
.jar-gold { --pigment: #eeae14; --grain: 3px; }
.jar-viridian { --pigment: #129468; --grain: 4px; }
.jar-vermilion { --pigment: #e04424; --grain: 5px; }
.jar-indigo { --pigment: #33398a; --grain: 6.5px; }

.glass {
  display: flex;
  align-items: end;
  width: 1.7rem;
  height: 1.9rem;
  margin-bottom: 0.2rem;
  padding: 3px 1px 1px;
  border: 1px solid #3a2c1850;
  border-top: 3px solid #8b7a62;
  border-radius: 4px 4px 8px 8px;
}
.powder {
  flex: 1;
  border-radius: 1px 1px 6px 6px;
  background:
    radial-gradient(var(--pigment) 52%, transparent 62%) bottom / var(--grain) var(--grain),
    color-mix(in srgb, var(--pigment) 55%, white);
}

.controls { display: grid; gap: 0.15rem; justify-items: start; }
.controls label { display: flex; align-items: center; gap: 0.5rem; font: inherit; white-space: nowrap; }
.controls button { margin-inline: -0.4rem; padding-inline: 0.4rem; font: inherit; }
.switches { display: flex; gap: 14px; }
.size span { min-width: 5.2em; }
.size input { width: 6.5rem; }

.foot { grid-column: 1 / -1; display: flex; align-items: center; justify-content: space-between; }

.undo-and-save { display: flex; gap: 8px; }
.undo-and-save button { padding-inline: 0.4rem; font: inherit; }

.totals { margin: 0; text-align: center; font-size: 0.68rem; font-variant-numeric: tabular-nums; }

@media (max-width: 39rem) {
  .tray { bottom: 0; width: auto; grid-template-columns: 100%; padding-inline: 0.5rem; border-radius: 1rem 1rem 0 0; }
  .jar-place { flex: 1; width: 0; }
  .jar { font-size: 0.66rem; }
  .controls { display: flex; flex-wrap: wrap; column-gap: 14px; justify-content: space-around; font-size: 0.72rem; }
  .controls button { margin-inline: 0; }
  .switches { gap: 22px; }
  .size input { width: 4.5rem; }
  .foot { flex-direction: column-reverse; align-items: stretch; gap: 0.2rem; }
  .undo-and-save { justify-content: space-around; font-size: 0.72rem; }
  .totals { font-size: 0.6rem; }
}

/* Here the slider has a row to itself. */
@media (max-width: 28rem) {
  .size { width: 100%; padding-inline: 0.5rem; }
  .size input { flex: 1; }
}

/* A contrast theme would take the powder away, so the jars use its colors by hand. */
@media (forced-colors: active) {
  .jar, .jar:hover {
    forced-color-adjust: none;
    color: ButtonText;
    background: ButtonFace;
    outline-color: CanvasText;
  }
  .jar[aria-pressed="true"] { color: HighlightText; background: Highlight; box-shadow: none; }
  .jar small { color: inherit; }
  /* The lid gives an empty jar its color. */
  .glass { background: Canvas; border-color: var(--pigment) currentColor currentColor; }
}
