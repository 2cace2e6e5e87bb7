.goals { display: grid; grid-template-columns: repeat(3, 1fr); gap: 4px; margin: 0; padding: 10px 6px; list-style: none }
li { display: grid; justify-items: center; align-content: start; gap: 2px; margin: 0; text-align: center; line-height: 1.2 }
strong { font-size: 0.74rem }
small { font-size: 0.7rem }

.rosette { display: grid; place-items: center; width: 34px; height: 34px; border: 2px dashed #cdb894; border-radius: 50%; color: #9b8560 }
.met .rosette { border: 2px solid #d39a1e; background: #fbdc7d; color: #7a4c00; animation: pop 0.5s }
.met small { color: var(--good) }

@keyframes pop { 40% { scale: 1.35 } }
