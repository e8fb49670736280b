# Recipe label approval

An HTTP service that computes food labels from nested recipes, and records reviewers' approvals. SPEC.md describes it.
