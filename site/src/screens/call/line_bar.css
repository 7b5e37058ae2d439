.line-bar { display: flex; flex-wrap: wrap; gap: 0.5rem 0.9rem; align-items: center; min-height: 2.4rem }
.who { display: flex; gap: 0.65rem; align-items: center; margin: 0; font-size: 1.15rem; font-weight: 600 }

.who::before {
  flex: none;
  width: 0.7rem;
  height: 0.7rem;
  border-radius: 50%;
  background: var(--lamp, var(--quiet));
  box-shadow: 0 0 0 4px rgb(255 255 255 / 12%);
  content: "";
}

.talking { --lamp: var(--talking) }
.waiting { --lamp: var(--waiting) }
.dropped { --lamp: var(--dropped) }

.buttons { display: flex; gap: 0.4rem; margin-inline-start: auto }
.line-bar button { background: rgb(255 255 255 / 12%); color: inherit }
.line-bar button:hover:enabled { background: rgb(255 255 255 / 22%) }
.buttons button { min-height: 2.4rem }
.line-bar .consent { border-radius: 2rem; color: var(--waiting); font-size: 0.85rem }
.line-bar .consent.given { color: var(--talking) }

@media (max-width: 36rem) {
  .buttons { width: 100% }
  .buttons button { flex: auto; flex-direction: column; gap: 0.1rem; height: auto; padding: 0.4rem; font-size: 0.8rem }
}
