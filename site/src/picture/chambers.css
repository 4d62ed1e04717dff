.spinning { animation: spin 0.5s linear infinite; }

@keyframes spin {
  to { rotate: 360deg; }
}
