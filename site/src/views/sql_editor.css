.sql-editor { --code-min-height: 7rem; width: min(46rem, 94vw); max-width: none; }
p { margin: 0; }
form { max-width: none; }
