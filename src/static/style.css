body { margin: 0; font: 16px/1.45 system-ui, sans-serif; color: #1c1c1c; background: #fbfaf7; }
main { max-width: 72rem; margin: 0 auto; padding: 0 1rem 3rem; }
h1, h2 { font-family: Georgia, serif; overflow-wrap: anywhere; }
a { color: #14497a; }
small { display: block; color: #5c5c5c; }

nav { display: flex; flex-wrap: wrap; gap: 1.25rem; align-items: center; padding: .6rem 1rem; background: #1c1c1c; }
nav a, nav output { color: #fff; text-decoration: none; }
nav form { margin: 0 0 0 auto; }

table { width: 100%; border-collapse: collapse; }
th, td { padding: .5rem .6rem; border-bottom: 1px solid #ddd9d0; text-align: left; vertical-align: top; }
td { overflow-wrap: break-word; }
.countdown { font-weight: 600; white-space: nowrap; }
.soon { background: #fff3d1; }
.overdue { background: #fde0dc; color: #8f1a0c; }
.chasing { font-size: .9rem; white-space: nowrap; }
.links { display: flex; flex-wrap: wrap; gap: .5rem 1.5rem; padding: 0; list-style: none; font-weight: 600; }
.switch a { display: inline-block; padding: .25rem .75rem; border: 1px solid #14497a; text-decoration: none; }
.switch a[aria-current] { background: #14497a; color: #fff; }
#offline { padding: .5rem 1rem; background: #fff3d1; }

form { display: flex; flex-wrap: wrap; gap: .75rem; align-items: end; margin: 1rem 0; }
form.stacked { flex-direction: column; align-items: start; }
label { display: flex; flex-direction: column; font-size: .9rem; }
label.check { flex-direction: row; gap: .4rem; align-items: center; }
input, select, textarea, button { padding: .35rem .5rem; font: inherit; max-width: 90vw; }
output { color: #8f1a0c; }
