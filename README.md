# Following the Footnotes

An HTTP service for a reading queue that grows from the references of accepted papers.
