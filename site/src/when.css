.when { display: flex; flex-wrap: wrap; align-items: baseline; column-gap: 0.5rem }
.exact { font-size: 0.8125rem }
