form { display: flex; flex-direction: column; gap: 0.7rem; min-width: 0; }
footer { display: flex; justify-content: end; gap: 0.5rem; margin: 0; padding: 0; border: 0; }

.pair { display: grid; grid-template-columns: repeat(2, minmax(0, 1fr)); align-items: end; gap: 0.7rem; }
.segmented { display: flex; }
.segmented button { flex: 1; padding-inline: 0.3rem; }
.when { margin: -0.3rem 0 0; color: var(--muted-foreground); font-size: 0.82rem; }
.problem { margin: 0; color: var(--trouble); }

.ruler { --thumb: 22px; display: flex; align-items: center; gap: 0.4rem; padding-inline: 0.4rem; }
.end-star { flex: none; width: 7px; height: 7px; border-radius: 50%; background: #fff; }
.end-star.bright { width: 16px; height: 16px; box-shadow: 0 0 12px #fff9; }

/* The slider is drawn as a scale, with a tick for each step. */
.ruler input {
  flex: 1;
  min-width: 0;
  height: 2.2rem;
  appearance: none;
  color: var(--star);
  accent-color: var(--star);
  cursor: pointer;
  background:
    linear-gradient(#5b6894 0 0) center / calc(100% - var(--thumb)) 1px no-repeat,
    repeating-linear-gradient(90deg, #8794bd 0 1px, transparent 0 calc((100% - 1px) / var(--steps)))
      center / calc(100% - var(--thumb)) 11px no-repeat;
}

.ruler input::-webkit-slider-thumb {
  width: var(--thumb);
  height: var(--thumb);
  appearance: none;
  border: 0;
  box-shadow: 0 0 10px var(--star);
  border-radius: 50%;
  background: var(--star);
}

.ruler input::-moz-range-thumb {
  box-sizing: border-box;
  width: var(--thumb);
  height: var(--thumb);
  border: 0;
  box-shadow: 0 0 10px var(--star);
  border-radius: 50%;
  background: var(--star);
}

.preview {
  display: flex;
  flex: 1;
  align-items: center;
  justify-content: center;
  gap: 1rem;
  min-height: 4rem;
  padding: 0.5rem 0.9rem;
  border-radius: var(--radius);
  background: var(--sky);
  text-align: center;
}

.preview strong { color: var(--star); font: 1.9rem/1.1 var(--font-heading); }
