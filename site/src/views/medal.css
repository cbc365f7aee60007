.medal { display: inline-flex; vertical-align: middle }
.bronze { color: #e39a62 }
.silver { color: #d5deee }
.gold { color: #ffd23f }
