.page { max-width: 1480px; margin: 0 auto; padding: 18px 28px 48px }

header { display: flex; flex-wrap: wrap; align-items: center; justify-content: space-between; gap: 10px 24px; margin-bottom: 14px }
h1 { font-size: 2rem; line-height: 1.1 }
hgroup p { margin-top: 2px; color: var(--muted-foreground) }

main { display: grid; grid-template-columns: minmax(0, 1fr) 350px; align-items: start; gap: 24px }
aside { display: grid; grid-template-columns: repeat(auto-fit, minmax(min(100%, 300px), 1fr)); align-items: start; gap: 12px }

@media (max-width: 1080px) {
  main { grid-template-columns: minmax(0, 1fr) }
}

@media (max-width: 720px) {
  .page { padding: 14px 10px 40px }
  h1 { font-size: 1.6rem }
}
