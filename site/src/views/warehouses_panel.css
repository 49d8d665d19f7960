ul { margin: 0; padding: 0; list-style: none }

.site {
  display: grid;
  grid-template-columns: 1fr auto;
  align-items: center;
  gap: 0.2rem 0.5rem;
  margin: 0;
  padding: 0.5rem 0.2rem;
  border-top: 1px solid #ffffff14;
  line-height: 1.25;
}

small { display: block }
.site p { grid-column: 1 / -1; margin: 0 }
