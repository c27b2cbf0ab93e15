hgroup { flex: 0 1 auto; max-width: min(50vw, 28rem) }
h2 { font-size: clamp(1.2rem, 4vw, 1.5rem) }

.buttons { display: flex; flex-wrap: wrap; gap: 0.35rem; max-width: min(100%, 28rem) }
.buttons button { max-width: 100% }
.buttons span { overflow: hidden; text-overflow: ellipsis; white-space: nowrap }

.new-nickname { display: flex; flex: 1 0 100%; flex-flow: row wrap; align-items: end; gap: 0.5rem; max-width: none }
.new-nickname label { flex: 1 1 8rem; max-width: 20rem; min-width: 0 }
.new-nickname button { align-self: end }
.new-nickname input { width: 100% }
.new-nickname .alert { flex-basis: 100% }
