#score { margin: 0.8rem 0; color: #1e3670; font-size: 3.4rem; font-weight: bold; line-height: 1 }
#score small { display: block; margin-top: 0.3rem; font-size: 1rem; font-weight: normal }

dl { display: block; margin: 1rem 0 }
dl div { display: flex; justify-content: space-between; gap: 1rem; padding: 0.3rem 0; border-top: 1px solid #c9a03c55 }
dt { color: inherit; font-size: 1rem; font-weight: normal; text-align: left }
dd { margin: 0; font-weight: bold; white-space: nowrap }
h2 { outline: none }
