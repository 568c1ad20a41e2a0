;/¦1~
Ñ1.wùðê~Û¡´,2]­9Éå}åŽ>9â