header { display: flex; align-items: center; justify-content: space-between }
dl { display: block }
dt { font-weight: 600; color: var(--primary-text) }
dd { margin: 0 0 0.6rem }
