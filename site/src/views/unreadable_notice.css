.unreadable { display: flex; flex-wrap: wrap; align-items: center; gap: 0.4rem 0.7rem; margin: 0; border-radius: 0; }
.unreadable p { flex: 1 1 20rem; margin: 0; }

@media print {
  .notices { display: none; }
}
