[1a] @#/_/sangs rgyas kund la phyag 'tshal lo/ [margin torn]
[1b] g.yag dang gyang gi pad+ma bkar shiq/
