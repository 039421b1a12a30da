import ./views/practice { Practice }

view Page() { <Practice/> }
