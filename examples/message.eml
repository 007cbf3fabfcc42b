From: =?utf-8?Q?Zo=C3=AB?= <zoe@sales.old.example>
To: "ann@old.example" <ann@old.example>, Sales: dee@sales.old.example, sam@sales.old.example (was (once) sam@sales.old.example);
Cc: Ann Lee <ann@new.example>, cy@old.example
Bcc: bob@old.example, sam@new.example
Subject: New addresses

Is ann@old.example still in use?
