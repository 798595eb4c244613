# Customized Workflow Upgrades

An HTTP service that merges a vendor's changes to a standard workflow diagram with each client's
customizations. SPEC.md describes it.
