.menu-card {
  padding: 1rem 1.1rem;
  border-radius: 4px;
  outline: 3px double #c9a03c;
  outline-offset: -8px;
  background: #fbf3e0;
  color: #38271c;
  font-size: 0.95rem;
}

h2 { margin: 0.3rem 0 0.6rem; font-size: 1.7rem; font-style: italic; text-align: center }
details { margin: 0; padding: 0; border: 0; border-top: 1px solid #c9a03c66 }
summary, .coffee { padding: 0.5rem 0; font-size: 1.1rem; font-style: italic; font-weight: normal }
.coffee { margin: 0; border-top: 1px solid #c9a03c66 }
ul { margin: 0; padding: 0; list-style: none }
li { margin: 0 0 0.5rem; line-height: 1.6 }
.want { padding: 0.1rem 0.3rem; border-radius: 5px; background: #38271c10; white-space: nowrap }
.scarce { background: #f3d47a; font-weight: bold }
.leaving { margin: 0 0 0.6rem; color: #a3231b }
