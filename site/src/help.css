.help { width: min(740px, 100vw - 24px); max-width: none }
header { display: flex; align-items: center; justify-content: space-between }
h2 { margin: 0; font-size: 1.6em; font-weight: 400 }
h3 { margin: 0; font-size: 1.2em; font-weight: 400 }
p { max-width: none; margin: 6px 0 14px }

.lessons {
  display: grid;
  grid-template-columns: repeat(auto-fit, minmax(190px, 1fr));
  gap: 10px;
  margin-bottom: 14px;
}

.lesson { padding: 12px; border-radius: var(--radius); background: var(--dusk) }
.lesson small { float: inline-end; color: var(--sun); font: 13px / 24px var(--font-sans) }
.lesson p { margin: 0; color: var(--faint-ink); font-size: 0.93em }

.sketch { display: flex; gap: 10px; margin-block: 20px 12px }

.string {
  display: flex;
  gap: 10px;
  background: linear-gradient(var(--sun) 0 0) center / 100% 3px no-repeat;
}

.string span {
  position: relative;
  width: 36px;
  height: 26px;
  border: 2px solid var(--sun);
  border-radius: 4px;
  background: #4f8fe0;
}

.string .shaded { background: #0b1430 }

.with-bypasses span::before {
  content: "";
  position: absolute;
  inset: -10px 2px 100%;
  border: 2px solid var(--faint-ink);
  border-bottom: 0;
  border-radius: 7px 7px 0 0;
}

.with-bypasses .shaded { border-color: #39445a }
.with-bypasses .shaded::before { border-color: var(--sun) }

.keys { display: block; columns: 190px; column-gap: 28px; margin: 0 }
