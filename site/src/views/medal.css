.medal { display: inline-flex; vertical-align: middle }
.bronze { color: var(--bronze) }
.silver { color: var(--silver) }
.gold { color: var(--gold) }
