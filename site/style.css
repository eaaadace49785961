@import "stet/look";
@palette { color: #33398a; gray: warm }

:root { --font-heading: "Iowan Old Style", Palatino, Georgia, serif; }

html, body { margin: 0; height: 100%; overflow: hidden; background: #f5f1e8; }

canvas { position: fixed; inset: 0; width: 100%; height: 100%; touch-action: none; user-select: none; cursor: crosshair; }

/* The canvas fills the window, so a focus ring outside it couldn't be seen. */
canvas:focus-visible { outline-offset: -3px; }

/* The caption lies on the paper, so drops can be placed under it. */
.caption {
  position: fixed;
  top: 0;
  left: 0;
  padding: 0.8rem 1.1rem 0.4rem;
  border-radius: 0 0 2rem;
  background: #f5f1e8e6;
  box-shadow: 0 0 16px 14px #f5f1e8e6;
  pointer-events: none;
}
.caption h1 { margin: 0; font-size: 1.45rem; font-weight: 400; font-style: italic; }
.caption p { margin: 0; font-size: 0.8rem; }

/* They can be placed under a jar's figures too. */
.figures { --popover-width: auto; font-variant-numeric: tabular-nums; pointer-events: none; }

/* And under a notice. */
.notices { position: fixed; inset: 5.5rem 1rem auto; display: grid; gap: 0.5rem; justify-items: center; pointer-events: none; }
.notices .alert { margin: 0; font-size: 1rem; box-shadow: 0 4px 18px #3a2c1833; }
