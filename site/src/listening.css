.sound { display: flex; align-items: center; gap: 14px; width: 320px; padding-inline-end: 12px }
button { flex: none; width: 132px; font-weight: 600 }

@media (max-width: 900px) {
  .sound { width: 100%; padding-inline-end: 4px }
}
