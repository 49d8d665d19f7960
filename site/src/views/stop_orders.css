#stop-orders {
  display: flex;
  flex: 1 1 100%;
  flex-wrap: wrap;
  align-items: center;
  gap: 0.25rem 1rem;
  padding: 0.25rem 0.5rem;
  border-radius: 8px;
  outline-offset: -2px;
  background: #ffffff0a;
  font-size: 0.9rem;
}

.order, .quota { display: flex; align-items: center; gap: 0.25rem 0.4rem }
.order { flex-wrap: wrap }
label { color: var(--muted-foreground); font-size: inherit }
select { width: auto }
button { margin-left: auto }

/* A phone's helm has room for three or four low lines. */
@media (max-width: 36rem), (orientation: landscape) and (max-height: 34rem) {
  #stop-orders { position: relative; gap: 0.15rem; padding: 0.15rem 0.25rem }
  strong, .order { flex-basis: 100% }
  .order, .quota { gap: 0.15rem 0.25rem }
  label { min-width: 2.75rem; font-size: 0.8rem }
  select { height: 2.1rem; min-height: 0; padding: 0 1.75rem 0 0.3rem }
  button { position: absolute; top: 0; right: 0; height: 1.6rem; min-height: 0; padding-inline: 0.6rem }
}
