.tab-bar { display: flex; flex-wrap: wrap-reverse; align-items: center; justify-content: space-between; gap: .75rem 2rem }
