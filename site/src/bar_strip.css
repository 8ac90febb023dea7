.strip {
  position: relative;
  height: 1.75rem;
  margin-bottom: 1.25rem;
  background: linear-gradient(var(--input), var(--input)) center / 100% 1px no-repeat;
}
.strip > span {
  position: absolute;
  inset-block: 0;
  container-type: inline-size;
  border-radius: 3px;
  outline: 1px solid var(--card);
}
.strip b { position: absolute; top: 110%; font-size: .75rem; font-weight: 400; color: var(--muted-foreground) }
@container (width < 1.5rem) { .strip b { display: none } }

.legend { display: flex; flex-wrap: wrap; gap: .25rem 1rem; font-size: .85rem; color: var(--muted-foreground) }
.legend span { display: inline-flex; align-items: center; gap: .4rem }
.legend i { width: 1.1rem; height: .8rem; border-radius: 2px }

.strip, .legend i { forced-color-adjust: none; print-color-adjust: exact }
.learned { background: light-dark(#2d3070, #9da2ee) }
.ready { background: light-dark(#1f9160, #35b57c) }
.beyond { background: light-dark(#b4e0c9, #24513c) }
.begun { background: repeating-linear-gradient(135deg, #d99a1e 0 3px, light-dark(#fbe9c0, #4a3608) 3px 7px) }
.waiting { background: var(--muted); box-shadow: inset 0 0 0 1.5px var(--input) }
