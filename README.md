# Who Can Say Yes
A call relay for a boarding stable. It finds someone with the authority to approve a horse's expense.
