.sql-editor { --code-min-height: 7rem; width: min(46rem, 94vw); max-width: none; }
form { max-width: none; }
