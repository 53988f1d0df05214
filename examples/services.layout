ignore .git/ *~

services/
  {service}/ at least 1
    README.md
    src/
    one of
      Dockerfile
      k8s/
        deploy.* exactly 1

tests/
  {service}/
    test_*.py at least 1
