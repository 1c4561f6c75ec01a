.impact small { white-space: normal }
