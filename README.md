# Phone Menu Code Pager

Lays out programming exercises as phone menu (USSD) screens, and keeps a record of each student's answers.
