.wide { width: 40rem }
pre, textarea { font-family: ui-monospace, monospace; font-size: 0.8rem; white-space: pre; overflow-x: auto }
textarea { width: 100%; min-height: 9rem; max-height: 18rem }
