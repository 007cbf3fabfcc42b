# Sales has moved, apart from Dee.
move sales.old.example  new.example
keep dee@sales.old.example

# So have two people from other departments.
move ann@old.example    new.example
move bob@old.example    robert@new.example
