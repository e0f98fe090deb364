connection,cap_kw,owner,email
N1001,5,Ann Lee,ann@home.example
N1002,1.5,Bo Chan,bo@home.example
