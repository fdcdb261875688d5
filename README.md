# billing-audit

Draws a stratified sample of phone bills and, once they're checked by hand, estimates the total
overcharging across the billing run.
