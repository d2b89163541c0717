.title, p { text-align: center; }
.final-score { margin: 0; font-size: 3.2rem; font-weight: 700; line-height: 1.1; color: #ffd583; }
