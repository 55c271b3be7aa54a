# Fraud Rule Promotion

An HTTP service that moves card fraud rules from proposal, through a silent trial, to live use.
