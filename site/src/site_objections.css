#objections, #objections ol { display: grid; gap: .5rem }
#objections ol { margin: 0; padding: 0; list-style: none }
