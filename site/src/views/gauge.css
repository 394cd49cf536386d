.gauge { display: grid; align-content: end; gap: 0.15rem; padding-top: 0.6rem; }
.gauge p, .gauge ul, .gauge li, .gauge h3 { margin: 0; }

.heading { display: flex; flex-wrap: wrap; align-items: baseline; justify-content: space-between; gap: 0 0.5rem; }
h3 { font-size: 0.95rem; }

.room { font-size: 0.75rem; }
.room:not(.badge) { color: var(--muted-foreground); }
.room.limit { padding: 0 0.5rem; border-radius: 1rem; background: var(--line); color: #071226; font-weight: 650; }

.bar { position: relative; display: flex; height: 1.1rem; overflow: hidden; border-radius: 0.25rem; background: #ffffff14; }
.bar i { flex: none; transition: width 0.3s; }
.excess { position: absolute; inset: 0 0 0 auto; border-left: 2px solid #fff; background: #ff3b1fa0; pointer-events: none; }

.sum { display: flex; flex-wrap: wrap; gap: 0 0.3em; color: var(--muted-foreground); font-size: 0.8rem; }
.sum b { color: var(--foreground); }
.guessed { display: inline-flex; align-items: center; gap: 0.25rem; margin-left: auto; color: var(--warning); }

.sources { display: flex; flex-wrap: wrap; gap: 0 0.65rem; padding: 0; font-size: 0.7rem; list-style: none; }
.sources li { overflow-wrap: anywhere; color: var(--line, var(--muted-foreground)); }
