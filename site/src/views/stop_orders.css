#stop-orders {
  display: flex;
  flex: 1 1 100%;
  flex-wrap: wrap;
  align-items: center;
  gap: 0.25rem 1rem;
  padding: 0.25rem 0.5rem;
  border-radius: 8px;
  outline-offset: -2px;
  background: #ffffff0a;
  font-size: 0.9rem;
}

.order, .quota { display: flex; align-items: center; gap: 0.25rem 0.4rem }
.order { flex-wrap: wrap }
label { color: var(--muted-foreground); font-size: inherit }
select { width: auto }
button { margin-left: auto }
