.go { height: 52px; padding-inline: 24px; box-shadow: 0 6px 20px rgb(120 10 20 / 40%); font-size: 1.2rem; font-style: italic; font-weight: 800 }
